# Sourced by each script in test/ and slow/, from the package's folder. It builds the library into a
# folder of the script's own, $scratch, so that the scripts can run alone or side by side.

scratch=$(mktemp -d)
trap 'rm -rf "$scratch"' EXIT

stet build --lib c stockpile.stet -o "$scratch/c"

# Compiles FOLDER/NAME.c with the library, as $scratch/NAME.
compile() {
  cc -O2 -Wall -Wextra -Werror -iquote "$scratch/c" "$1" "$scratch/c/libstockpile.a" -pthread -lm \
    -o "$scratch/$(basename "$1" .c)"
}
