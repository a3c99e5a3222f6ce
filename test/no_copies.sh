#!/bin/sh
# A program that stores a site, and then goes on using the old name, mustn't compile. Otherwise it
# would have two sites with one id.
mkdir -p tmp
status=0
for site in Journal Mirror; do
  program="tmp/copied_$site.stet"
  cat > "$program" <<END
import farcopy { $site, Volume }

type Owner { site: $site }

fn main() {
  site = $site(Volume { id: 1, block_size: 1, block_count: 3 })
  owner = Owner { site }
  Console.print("{owner.site.image() == site.image()}")
}
END

  if ! stet check "$program" 2>&1 | grep -q 'error: use-after-move'; then
    echo "a $site can be copied"
    status=1
  fi

  rm "$program"
done

exit $status
