#!/bin/sh
set -e
# Callers copy README.md's payment example, so this tests its very text, as the body of `pay`.

mkdir -p tmp/readme
trap 'rm -r tmp/readme' EXIT
{
  echo 'import promises { Board, Chain, Line }'
  echo 'fn pay(edit board: Board, edit chain: Chain, lines: [Line]) {'
  sed -n '/^### Paying for it/,/^```$/p' README.md | sed '1,/^```stet$/d; $d; s/^./  &/'
  echo '}'
} > tmp/readme/payment.stet

cat > tmp/readme/payment.tests <<'END'
import system { FakeStdout }
import ../../tests/pharmacy { insulin, lines_of, pharmacy }

// Pays for a basket, and returns the labels that the example prints, which stands for storing them.
fn passed_on(edit board: Board, edit chain: Chain, lines: [Line]) -> List<Text> {
  var stdout = FakeStdout.new()
  with Console = edit stdout { pay(edit board, edit chain, lines) }
  printed = stdout.out.utf8_lossy()
  printed.lines().filter(line => line.contains(" at ")).map(line => "{line}")
}

test "paying for the last insulin passes on its label" {
  var board = Board(), chain = pharmacy()
  _ = board.refresh(chain, 540)
  expect passed_on(edit board, edit chain, lines_of([(52, insulin)])) == ["1 at 0: unavailable"]
}
END

stet test tmp/readme/payment.tests
