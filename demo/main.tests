import system { FakeLog, FakeStdout }

test "the demo keeps its pressures, and its copies follow their owners" {
  var stdout = FakeStdout.new()
  code = with Console = edit stdout, Log = FakeLog.new() { main() }
  expect code == 0
  expect stdout.out.utf8_lossy().trim_end() == """
    Partition 0
      interior p[0]=250 p[1]=240 Sw[1]=0.05 Rs[1]=80
      boundary p[2]=230 Rs[2]=80
      copies   p[3]=220 Rs[3]=80
    Partition 1
      interior p[4]=210 Rv[4]=0
      boundary p[3]=220 Rs[3]=80
      copies   p[2]=230 Rs[2]=80

    After a remap of 5 runs and 4 defaults:
    Partition 0
      interior p[0]=250 p[1]=240 Sw[1]=0.05 Rs[1]=80
      boundary p[2]=230 Sw[2]=0.05 Rs[2]=80
      copies   p[3]=220 Sg[3]=0.01
    Partition 1
      interior p[4]=210 Rv[4]=0
      boundary p[3]=220 Sg[3]=0.01
      copies   p[2]=230 Sw[2]=0.05 Rs[2]=80
    Partition 1 sends 11..13 to 7..9 in partition 0
    Partition 0 sends 4..7 to 13..16 in partition 1
    """
}
