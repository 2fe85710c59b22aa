# Builds the library in $out, and defines `compile`, which puts a C program beside it. The scripts
# run side by side from the package's folder, so each has its own $out.
stet build --lib c clap.stet -o "$out"

compile() {
  cc -O2 -Wall -Wextra -Werror -iquote "$out" "hosts/c/$1.c" "$out/clap_rt.c" "$out/libclap.a" \
    -pthread -lm -o "$out/$1"
}
