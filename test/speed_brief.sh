#!/bin/sh
# These puzzles only end in time if --brief doesn't count the sets that it leaves out.
set -eu
. "$(dirname "$0")/helpers.sh"

# Any two of these stages have a hundred million combinations of answers, and all three have a
# million million.
cat > stages.txt <<'END'
stage Phone box: A in 0..9999 = 4417
stage Hydrant: B in 0..9999 = 1503
stage Lamp post: C in 0..9999 = 2871
END
cat stages.txt - > slow.txt <<'END'
formula N 51 28.((A*B+C)%1000:3) W 000 03.((A+B*C)%1000:3)
checksum coordinates = 37
limit 5
END
for patch in '' 'patch 20' 'patch 100'; do
  for exact in '' --exact; do
    echo "$patch" | cat slow.txt - | timeout 1 "$PROGRAM" - --brief $exact > report
    expect_line '^  4 larger sets are left out\.$'
  done
done

# Each stage takes just one search too many, and no set ever reaches a ceiling.
cat stages.txt - > close.txt <<'END'
formula N 51 28.((A*B+B*C+C*A+A*B*C+B)%10)37 W 000 03.265
patch 20
limit 9
END
timeout 1 "$PROGRAM" close.txt --brief > report
expect_line '^  4 larger sets are left out\.$'

# There can be no more stages than these 52, whose sets are far too many to list.
sum=0
: > many.txt
for letter in A B C D E F G H I J K L M N O P Q R S T U V W X Y Z \
  a b c d e f g h i j k l m n o p q r s t u v w x y z; do
  echo "stage Post $letter: $letter in 0..9 = 1" >> many.txt
  sum="$sum+$letter"
done
printf 'formula N 51 28.43((%s)%%10) W 000 03.265\nlimit 5\n' "$sum" >> many.txt
timeout 10 "$PROGRAM" many.txt --brief --skip 99 > report
expect_line '^  4,503,599,627,370,443 larger sets are left out\.$'
