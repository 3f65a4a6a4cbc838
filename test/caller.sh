#!/bin/sh
# Releases and runs a program that has added the package, with several mains. Nothing else shows
# what a caller's release does, since the tests import the package in place.

. test/support/new_caller.sh

# Prints README.md's block of this language and number.
readme_block() {
  awk -v fence="\`\`\`$1" -v wanted="$2" '
    $0 == "```" { inside = 0 }
    inside { print }
    $0 == fence && ++seen == wanted { inside = 1 }
  ' "$package/README.md"
}

# Releases src/main.stet, and checks what it prints.
expect_released() {
  stet release

  # A proof that passes here needn't pass in another program, so a release mustn't need any of ours.
  # It does as soon as it reaches a `pub` function that has a `proved require`, even in src/.
  if ! grep -q 'not proved here, because they all belong to packages' out/main.report; then
    echo "the release had to prove some of the package's claims" >&2
    exit 1
  fi

  printed=$(out/main)
  if [ "$printed" != "$1" ]; then
    printf 'expected:\n%s\nbut it printed:\n%s\n' "$1" "$printed" >&2
    exit 1
  fi
}

# README.md's examples, just as they're shown. Each is followed by what it prints.
for number in $(seq "$(grep -c '^```stet$' "$package/README.md")"); do
  readme_block stet "$number" > src/main.stet
  expect_released "$(readme_block text "$number")"
done

# This makes every call, with a last step.
cat > src/main.stet << 'END'
import local/headroom { Step }

fn main() {
  steps = [
    Step { name: "rebuild index", need: 900, change: -50 },
    Step { name: "install", need: 500, change: -300 },
    Step { name: "remove old version", need: 0, change: 1000 },
  ]

  chains: List<List<Text>> = [["install", "remove old version"]]
  plan = headroom.plan(steps, chains, last: "remove old version")
  Console.print("planned {plan.reserve} {plan.levels}")
  found = headroom.assess(steps, chains, 900, last: "remove old version")
  if found.verdict is :fits(spare, _) { Console.print("fits with {spare}") }
  Console.print("measured {headroom.measure(steps).reserve}")
}
END
expect_released 'planned 900 [850, 550, 1550]
fits with 0
measured 900'
