// The way into the drawer, for the scarf that's being knitted.
import ./book { Pair }
import ./drawer { Drawer, Keepsake }
import ./game { Game }

pub type Keeper {
  pub readonly drawer: Drawer,
  // The drawer knows this game's scarf by these two.
  scarf_name: Text = "",
  started: Moment = Moment.epoch(),
  // How many of its loops the drawer has.
  loops_kept: Size = 0,
}

// All that has passed the doorstep is in the drawer.
pub spec fn has_kept(keeper: Keeper, game: Game) -> Bool {
  keeper.loops_kept == game.scarf.doorstep
    and (game.scarf.doorstep == 0 or any entry in keeper.drawer.entries {
      entry.name == keeper.scarf_name
        and entry.scarf.started == keeper.started
        and entry.scarf.pair == game.stream.pair
        and entry.scarf.loops == game.scarf.loops[..game.scarf.doorstep]
    })
}

pub fn Keeper.new(take drawer: Drawer) -> Keeper { Keeper { drawer } }

// The seed names the scarf, so each game needs its own.
pub fn Keeper.begin_scarf(edit self, seed: Int, started: Moment) {
  @scarf_name = seed.hex(16)
  @started = started
  @loops_kept = 0
}

// Call this whenever the game may have moved on.
pub fn Keeper.keep_new_rows(edit self, game: Game) {
  if game.scarf.doorstep == @loops_kept { return }
  @loops_kept = game.scarf.doorstep
  scarf = Keepsake { started: @started, loops: game.scarf.outside(), pair: game.stream.pair }
  @drawer.put(@scarf_name, scarf)
}

pub fn Keeper.save(edit self, folder: Path) { @drawer.save(folder) }

// Returns how this game's scarf ranks among those of its pair, from 1, once some of it is in the
// drawer.
pub fn Keeper.place(self, pair: Pair) -> Int? {
  at = try @drawer.entries.find_where(entry => {
    entry.name == @scarf_name and entry.scarf.started == @started and entry.scarf.pair == pair
  })

  @drawer.place(at)
}
