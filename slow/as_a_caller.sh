#!/bin/sh
# Another program can add the package with no grants, and pass `stet prove`. That proves some of the
# package's claims again, and can fail where the package's own proof passes. Run it from the top.
set -eu

package=$(pwd)
work=$(mktemp -d)
trap 'rm -r "$work"' EXIT

cd "$work"
stet new . tool empty > /dev/null
stet add "$package" local/wildfire
rm -f src/*.tests
cat > src/main.stet <<'END'
import local/wildfire { Ground, NamedWinds, Terrain }

fn main() {
  land = Terrain(1, 1, 1, _ => Ground { cover: :firebreak })
  still = NamedWinds { name: "Still", winds: [] }
  compared = wildfire.compare(land, [], still, still)
  Console.print(wildfire.comparison_to_json(compared))
  Console.print(wildfire.draw_comparison(compared, 0, :english))
  Console.print(wildfire.draw_story(land, compared.first, 0, :french))
  Console.print(wildfire.draw_comparison(compared, 0, :english, height: 500))
  Console.print(wildfire.draw_story(land, compared.first, 0, :french, height: 500))
}
END

stet prove
