#!/bin/sh
# A program that stores a site, and then goes on using the old name, mustn't compile. Otherwise it
# would have two sites with one id.
mkdir -p tmp
status=0
for site in Journal Mirror; do
  program="tmp/copied_$site.stet"
  cat > "$program" <<END
import farcopy { $site, Volume }

type Owner { site: $site }

fn main() {
  site = $site(Volume { id: 1, block_size: 1, block_count: 3 })
  owner = Owner { site }
  Console.print("{owner.site.image() == site.image()}")
}
END

  if ! stet check "$program" 2>&1 | grep -q 'error: use-after-move'; then
    echo "a $site can be copied"
    status=1
  fi

  rm "$program"
done

# Nor may it go on using a site that has changed roles: a mirror that took over would answer frames,
# and a journal that stepped down would take writes.
for change in 'Mirror take_over(Clock.monotonic())' 'Journal step_down()'; do
  site=${change% *}
  program="tmp/changed_$site.stet"
  cat > "$program" <<END
import farcopy { $site, Volume }

fn main() {
  site = $site(Volume { id: 1, block_size: 1, block_count: 3 })
  _ = site.${change#* }
  Console.print("{site.image().size}")
}
END

  if ! stet check "$program" 2>&1 | grep -q 'error: use-after-move'; then
    echo "a $site can be used after it has changed roles"
    status=1
  fi

  rm "$program"
done

exit $status
