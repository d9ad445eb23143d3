// A test that says `with drawer` has an empty disk of its own. A whole file can only say so if none
// of its tests runs on a simulated machine, which brings another disk.
import system { FakeDisk }

with Fs, Disk, FileInfo, FileControl = FakeDisk.new()
