# The start of a long history, for the scripts that source this.

# print_catalog DISK
# Four drives, and the files f0 to f49999 on 500 tapes. Each is 1G to 37G.
print_catalog() {
  awk -v disk="$1" 'BEGIN {
    print "drives 4\ndisk " disk "\nkeep 1h"
    for (f = 0; f < 50000; f++) printf "file f%d T%d %dG %dG\n", f, f % 500, f / 500 * 90, 1 + f % 37
  }'
}
