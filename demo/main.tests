import system { FakeLog, FakeStdout }

test "the demo prints a legend, and the links under it" {
  var stdout = FakeStdout.new()
  code = with Console = edit stdout, Log = FakeLog.new() { main() }
  expect code == 0
  expect stdout.out.utf8_lossy() == """
    foaf = http://xmlns.com/foaf/0.1/
    nginx = /var/log/nginx/
    people = https://example.org/people/
    example = https://github.com/example/

    people:ann
    people:bob
    people:carmen
    foaf:knows
    example:atlas/issues/12
    example:atlas/issues/40
    example:beacon/issues/3
    example:beacon/issues/7
    example:beacon/issues/9
    nginx:access.log
    nginx:error.log
    nginx:error.log.1
    /etc/hosts
    <mailto:ann@example.org>

    https://example.org/people/bob
    people:dev

    """
}
