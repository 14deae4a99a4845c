#!/bin/sh
# A program that loses, invents or reuses a bead would miscount arc time, so it mustn't compile.
set -eu
mkdir -p tmp
file=tmp/misuse.stet
trap 'rm -f "$file"' EXIT

# Checks a program that starts a seam and then runs the given line.
check() {
  cat > "$file" <<PROGRAM
import torchbreaks

fn main() {
  torchbreaks.with_torch((edit torch) => {
    bead = torch.start_seam()
    $1
  })
}
PROGRAM
  stet check "$file" 2>&1
}

expect_error() {
  if output=$(check "$2"); then
    echo "this compiled: $2"
    exit 1
  fi
  case $output in
    *"error: $1:"*) ;;
    *) echo "expected the error $1 from: $2"; echo "$output"; exit 1 ;;
  esac
}

finish='torch.finish_seam(take bead, 1s)'
check "$finish"
expect_error not-finished 'Console.print(bead.seam.name)'
expect_error not-finished "_ = torch.run_breaks(); $finish"
expect_error use-after-move "$finish; $finish"
expect_error not-yours 'torchbreaks.Bead { .. } = take bead'
expect_error private-field "torch.finish_seam(take torchbreaks.Bead { seam: bead.seam }, 1s); $finish"

restart='again = torch.restart_seam(take bead, 1s)'
finish_again='torch.finish_seam(take again, 1s)'
check "$restart; $finish_again"
expect_error not-finished "$restart; Console.print(again.seam.name)"
expect_error not-finished '_ = torch.restart_seam(take bead, 1s)'
expect_error use-after-move "$restart; $finish_again; $finish"
expect_error use-after-move "$restart; Console.print(bead.seam.name); $finish_again"

hand_in='torch.hand_in(take bead, 1s)'
check "$hand_in"
expect_error use-after-move "$hand_in; $hand_in"
expect_error use-after-move "$hand_in; $finish"
expect_error use-after-move "$hand_in; Console.print(bead.seam.name)"
