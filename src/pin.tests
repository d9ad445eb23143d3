import ./loops { Stitch }
import ./scarf { floor_rows }
import ./testing/swatches { follow, fully_mended }

type Knitter { scarf: Scarf, dropped: List<LoopId> = [] }

fn Knitter.new(width: Size, chart: Str) -> Knitter {
  var knitter = Knitter { scarf: Scarf.cast_on(width) }
  knitter.work(chart)
  knitter
}

// Follows a chart that also has an x for each drop, and notes those as a game would.
fn Knitter.work(edit self, chart: Str) {
  for drops, stitches in chart.split('x').list() {
    if drops > 0 {
      @scarf.drop_loop()
      @dropped.push(@scarf.next)
    }

    follow(edit @scarf, stitches)
  }
}

// Returns where the pin's gap is on the needles, counted from the next loop.
fn Knitter.place(self) -> Int? { (try target(@scarf, @dropped)) - @scarf.next }

test "the pin has nowhere to go while every loop is on the needle" {
  var knitter = Knitter(3, "vvv v")
  expect knitter.place() is none
  knitter.work("x")
  knitter.scarf.mend(knitter.scarf.next)
  expect knitter.place() is none
}

test "the pin goes to the latest drop, wherever its gap has got to on the needles" {
  expect Knitter(4, "xvx").place() == 0
  expect Knitter(4, "xvxv").place() == 2
  expect Knitter(4, "vvxv xv").place() == 2
  expect Knitter(4, "vvxv xvv").place() == 0
}

test "a slipped loop counts from when it's dropped, and not from when it was slipped" {
  // Loop 4 is slipped. The loop before it is dropped, a row later, and then it is.
  knitter = Knitter(5, "vvvv A vxx")
  expect knitter.scarf.loops[knitter.scarf.next].origin == :carried(4) and knitter.place() == 0
}

test "a loop that the hook has only partly mended is still off the needle" {
  var knitter = Knitter(3, "xxv v")
  knitter.scarf.mend(1)
  expect knitter.place() == 1
}

test "the pin passes over a loop that's past saving" {
  // The first ladder ends at an increase, and the second runs to the door.
  var knitter = Knitter(3, "vvv".repeat(floor_rows) + "ovvv xx")
  for _ in 0..floor_rows { knitter.scarf.run_ladders() }
  knitter.work("vv")
  expect knitter.place() == 1

  // The next row takes the second ladder's foot past the doorstep.
  knitter.work("vv")
  expect knitter.scarf.is_past_saving(knitter.scarf.next + 1) and knitter.place() == 0
  knitter.scarf.mend_ladder(knitter.scarf.next)
  expect knitter.place() is none
}

type Step = knit(Stitch) | knit_row | drop | run | mend(u8) | pin

// A slow model, which follows each drop up to the needles, from the latest back.
fn Knitter.latest_to_save(self) -> LoopId? {
  mended = fully_mended(@scarf)
  for dropped in reverse @dropped {
    var top = dropped
    while @scarf.holder(top) is some(above) { top = above }
    if not @scarf.loops[top].is_knitted() and mended.loops[top].is_knitted() { return top }
  }

  none
}

test "the pin goes to the latest drop that the hook could bring back" (steps: List<Step>) {
  var knitter = Knitter(7, "vvvvvvv voAvvvv".repeat(floor_rows / 2))
  for step in steps {
    count = knitter.scarf.stitch_count()
    match step {
      :knit(stitch) => if count >= max(stitch.takes, 1) { knitter.scarf.knit(stitch, 1) }
      :knit_row => knitter.work("v".repeat(count))
      :drop => if count >= 1 { knitter.work("x") }
      :run => for _ in 0..5 { knitter.scarf.run_ladders() }
      :mend(first) => for id in reverse 0..max(knitter.scarf.loops.size - first % 16, 0) {
        if knitter.scarf.can_mend(id) { knitter.scarf.mend(id) }
      }
      :pin => if knitter.latest_to_save() is some(top) { knitter.scarf.mend_ladder(top) }
    }

    expect target(knitter.scarf, knitter.dropped) == knitter.latest_to_save()
  }
}
