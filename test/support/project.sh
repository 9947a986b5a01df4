# Sets up projects that import the package. A script reads this with `.`, from the package's folder.

package=$PWD
scratch=$(mktemp -d)
trap 'rm -rf "$scratch"' EXIT

# Makes a project named $1 of the program on standard input, adds the package to it as README.md
# says to, and goes to its folder.
enter_project() {
  mkdir -p "$scratch/$1/src"
  cd "$scratch/$1"
  cat >src/main.stet
  cp "$package/package.stet" .
  stet add "$package" kitchen/ingredients
}

# Makes such a project, and expects its release to print $2.
expect_release() {
  enter_project "$1"
  stet release
  out/main >printed
  printf '%s\n' "$2" | diff -u - printed
}
