import system { FakeLog, FakeStdout }

test "the demo prints the line, its replanning and the phrase" {
  var stdout = FakeStdout.new()
  code = with Console = edit stdout, Log = FakeLog.new() { main() }
  expect code == 0
  expect stdout.out.utf8_lossy() == """
           cut   drill weld  cut   sand  paint cut   drill pack
    shelf  x     .     .     .     x     x     .     x     x
    gate   x     x     x     .     x     x     .     .     .
    stool  .     .     x     x     x     x     .     .     x
    sign   .     .     .     .     x     x     x     x     x
    The line costs 42, and none costs less than 42.

           cut   drill sand  paint sand  cut   drill pack
    shelf  x     .     x     x     .     .     x     x
    sign   .     .     x     x     .     x     x     x
    tray   x     x     .     x     x     .     .     x
    Take out station 2 (weld).
    Take out station 3 (cut).
    Buy a station for position 4 (sand).
    That adds 2, and no plan adds less than 2.

    one sequence serving all
                 serving all
    one sequ
           uence serv
        sequen
                    ving

    """
}
