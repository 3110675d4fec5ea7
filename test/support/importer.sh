# A script that sources this is left in a new project that has added the package, as a user would.
# The project is removed when the script ends, and $package is the package's own folder.

package=$PWD
project=$(mktemp -d)
trap 'rm -rf "$project"' EXIT
cd "$project"

stet new . tool empty > /dev/null
stet add "$package" local/step_bands

# Writes the examples in README.md to src/example_1.stet, src/example_2.stet and so on.
extract_readme_examples() {
  awk '/^```/ { file = ($0 == "```stet") ? "src/example_" ++n ".stet" : ""; next }
    file { print > file }' "$package/README.md"
}
