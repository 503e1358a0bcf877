import system { FakeLog, FakeStdout }

test "the demo annotates two phrases, and explains why it can't the others" {
  var stdout = FakeStdout.new()
  code = with Console = edit stdout, Log = FakeLog.new() { main() }
  expect code == 0
  expect stdout.out.utf8_lossy() == """
    [食|た]べ[物|もの]
    [今日|きょう]は学[校|こう]で手[紙|がみ]を[書|か]いた。
    物の怪: the kana in 物の怪 fit もののけ in several ways
    食べる: the reading doesn't fit the phrase

    """
}
