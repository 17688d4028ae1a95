# For the scripts in test/ that use the package from another project, as a user would.

package=$(pwd)

# Moves to a new project that has added the package, and is removed when the script ends. It reads
# the project's src/main.stet from standard input.
new_caller() {
  folder=$(mktemp -d)
  trap 'rm -r "$folder"' EXIT
  cd "$folder"
  cp "$package/package.stet" .
  mkdir src
  cat > src/main.stet
  stet add "$package" local/maskgrid
}
