#!/bin/sh
# Adds the package to an empty project, and there reads a report and runs the README's examples.
# `stet add` checks the package without its own callers, so it can refuse code that `stet prove`
# accepts here.
set -eu

package=$PWD
project=$(mktemp -d)
trap 'rm -rf "$project"' EXIT

stet new "$project/user" tool empty
cd "$project/user"
stet add "$package" local/staged

cat > src/main.stet <<'END'
import json { Json }
import local/staged { KeyRange }

data Report is Json { keys: KeyRange }

fn main() {
  Console.print(json.encode(json.decode<Report>(`{"keys":{"start":"","end":"bQ=="}}`)))
  _ = json.decode<Report>(`{"keys":{"start":"","stop":"bQ=="}}`) catch e { Console.print("{e}") }
  _ = json.decode<Report>(`{"keys":{"start":""}}`) catch e { Console.print("{e}") }
}
END

stet run src/main.stet > printed
diff - printed <<'END'
{"keys":{"start":"","end":"bQ=="}}
"keys": must have no unknown field
"keys": must have an end, which is null if it's open
END

# Prints the example that's under this heading.
example_under() {
  sed -n "/^## $1\$/,/^## /p" "$package/README.md" | sed -n '/^```stet$/,/^```$/{/^```/!p;}'
}

example_under "Getting started" > example

cp example src/main.stet
stet run src/main.stet > printed
echo "version 5 reads email and by_email" | diff - printed

# Callers copy the example, so it has to finish a rollback that begins while another job is listed.
sed -e 's/add: \[/add: [Element { name: "by_age" }, /' \
  -e 's/report_valid(job)/report_invalid(job, "why")/' example > src/main.stet
grep -q by_age src/main.stet
stet run src/main.stet > printed
echo "version 7 reads email" | diff - printed

example_under "Replacing a field" > src/main.stet
stet run src/main.stet > printed
diff - printed <<'END'
version 2 reads email, and writes email
version 3 reads email, and writes email and lower_email
version 4 reads email, and writes email and lower_email
  backfill lower_email
  validate lower_email
version 5 reads lower_email, and writes email and lower_email
version 6 reads lower_email, and writes email and lower_email
version 7 reads lower_email, and writes lower_email
  purge email
version 8 reads lower_email, and writes lower_email
END

example_under Leases > src/main.stet
stet run src/main.stet > printed
diff - printed <<'END'
web-1 may run until 140
the wait is over by 130
web-2 was dropped
published version 3
END

example_under "Changing a length" > src/main.stet
stet run src/main.stet > printed
echo "deadlines 300, 300 and 320" | diff - printed
