import system { FakeLog, FakeStdout }

test "the playing clip holds its segment open until it ends" {
  var stdout = FakeStdout.new()
  code = with Console = edit stdout, Log = FakeLog.new() { main() }
  expect code == 0
  expect stdout.out.utf8_lossy().trim_end() == """
    The heap holds 384 KiB, and the host wants that cut to 64.
    The clips don't fit in that, so the heap will be 64 KiB over.
      segment 0 [###.............................] draining
      segment 1 [#####...........................] draining
      segment 2 [#####...........................] draining
      segment 3 [#######.........................] draining
      segment 4 [#########.......................]
      segment 5 [###############.................]
    The plug-in moves the clips that aren't playing.
      segment 1 goes back to the host (64 KiB)
      segment 2 goes back to the host (64 KiB)
      segment 3 goes back to the host (64 KiB)
      segment 0 is held open by piano (1 block)
    The last clip ends, and moves too.
      segment 0 goes back to the host (64 KiB)
    The heap holds 128 KiB.
      segment 4 [#################...............]
      segment 5 [###############################.]
    """
}
