#!/bin/sh
# Gives saves from this build to earlier builds, which are taken from the project's history.
set -eu

builds="6f3a0f4 f1d8d6e 9438cfe 9ae7bde 55d764f"
for build in $builds; do
  if ! git cat-file -e "$build^{commit}" 2> /dev/null; then
    echo "this checkout doesn't have the history of build $build" > "$SKIP_FILE"
    exit 0
  fi
done

work=$(mktemp -d)
trap 'rm -rf "$work"' EXIT

mkdir -p "$work/today/try"
cp ./*.stet "$work/today"
cat > "$work/today/try/main.stet" <<'END'
import json
import staged { Change, Coordinator, Element }

fn main() {
  var coordinator = Coordinator.new([Element { name: "email" }])
  Console.print(json.encode(coordinator))
  coordinator.leave("w", coordinator.join("w").token)
  w = coordinator.join_with_lease("w", 300).token
  coordinator.begin(Change { add: [Element { name: "by_email", depends_on: ["email"] }] })
  _ = coordinator.advance()
  Console.print(json.encode(coordinator))
  _ = coordinator.renew("w", w, 2, length: 30)
  Console.print(json.encode(coordinator))
}
END

(cd "$work/today" && stet run try/main.stet) > "$work/saves"

for build in $builds; do
  mkdir -p "$work/$build/try"
  git archive "$build" | tar -x -C "$work/$build"
  cp "$work/saves" "$work/$build/try"

  # It has to restore a save of its own, or its refusals would show nothing.
  cat > "$work/$build/try/main.stet" <<'END'
import json
import staged { Coordinator }

const saves: [u8] = embed "saves"

fn main() {
  own = json.encode(Coordinator.new([]))
  for saved in "{own}\n{saves.utf8_lossy()}".lines() {
    Console.print(if json.try_decode<Coordinator>(saved) is none { "refused" } else { "restored" })
  }
}
END

  echo "build $build"
  (cd "$work/$build" && stet run try/main.stet) > "$work/printed"
  printf '%s\n' restored refused refused refused | diff - "$work/printed"
done
