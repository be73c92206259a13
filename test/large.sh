#!/bin/sh
# Plans four large lots. The first is about 300 m by 300 m with 289 lamp posts, which is large for any
# campus. The others are empty and just at the limit: plain, with circulation, and with min_group.
set -eu

posts=$(awk 'BEGIN {
  for (i = 0; i < 289; i++)
    printf "%s{\"name\": \"post\", \"center\": [%d, %d], \"radius\": 25}",
      (i ? "," : ""), 1000 + i % 17 * 1730, 1500 + int(i / 17) * 1570
}')

cat > lot.json <<END
{
  "boundary": [[0, 0], [30000, 0], [33000, 20000], [15000, 30000], [-3000, 27000]],
  "obstacles": [$posts],
  "entrances": [{"name": "south", "from": [1000, 0], "to": [1800, 0]}],
  "stall_width": 250, "stall_depth": 500, "aisle_width": 600,
  "accessible": {"count": 40, "width": 360, "doorway": [15000, 30000]}
}
END

"$PROGRAM" lot.json > out
grep -q '^Accessible  40 of them' out

# The lot is 892.5 million square cm, and a stall with its half of the aisle takes 200,000.
stalls=$(awk 'NR == 1 { print $2 }' out)
[ "$stalls" -ge 3800 ] && [ "$stalls" -le 4462 ] || { echo "got $stalls stalls"; exit 1; }

cat > limit.json <<END
{
  "boundary": [[0, 0], [100000, 0], [100000, 62500], [0, 62500]],
  "entrances": [{"name": "south", "from": [800, 0], "to": [1700, 0]}],
  "stall_width": 250, "stall_depth": 500, "aisle_width": 600, "step": 800
}
END

"$PROGRAM" limit.json > out
stalls=$(awk 'NR == 1 { print $2 }' out)
[ "$stalls" -ge 30900 ] && [ "$stalls" -le 31250 ] || { echo "got $stalls stalls"; exit 1; }

# The same lot, with a second entrance to join and a limit on dead ends.
north='{"name": "north", "from": [90000, 62500], "to": [90600, 62500]}'
rules='"circulation": {"join_entrances": true, "max_dead_end": 1500}'
sed "s/}\],\$/}, $north], $rules,/" limit.json | "$PROGRAM" - > out
grep -q '^  north  open' out
grep -q '^Parts       1$' out
[ "$(awk '/^Dead ends/ { print $5 }' out)" -le 1500 ]
stalls=$(awk 'NR == 1 { print $2 }' out)
[ "$stalls" -ge 30800 ] && [ "$stalls" -le 31250 ] || { echo "got $stalls stalls"; exit 1; }

# The empty lot again, with the largest min_group. Its rows are long enough to keep nearly every stall.
sed 's/"step"/"min_group": 100, &/' limit.json | "$PROGRAM" - > out
stalls=$(awk 'NR == 1 { print $2 }' out)
[ "$stalls" -ge 30000 ] && [ "$stalls" -le 31250 ] || { echo "got $stalls stalls"; exit 1; }
