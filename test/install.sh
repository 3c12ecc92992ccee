#!/bin/sh
# Adds the package to an empty project, and reads a report there. `stet add` checks the package
# without its own callers, so it can refuse code that `stet prove` accepts here.
set -eu

package=$PWD
project=$(mktemp -d)
trap 'rm -rf "$project"' EXIT

stet new "$project/user" tool empty
cd "$project/user"
stet add "$package" local/staged

cat > src/main.stet <<'END'
import json { Json }
import local/staged { KeyRange }

data Report is Json { keys: KeyRange }

fn main() {
  Console.print(json.encode(json.decode<Report>(`{"keys":{"start":"","end":"bQ=="}}`)))
  _ = json.decode<Report>(`{"keys":{"start":"","stop":"bQ=="}}`) catch e { Console.print("{e}") }
}
END

stet run src/main.stet > printed
diff - printed <<'END'
{"keys":{"start":"","end":"bQ=="}}
"keys": must have no unknown field
END
