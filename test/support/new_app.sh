# A script reads this with `.`, from the package's folder. It's then in a new, empty program that
# has added the package, and is removed when the script ends. $package is the package's folder.
package=$PWD
work=$(mktemp -d)
trap 'rm -rf "$work"' EXIT

cd "$work"
stet new app tool empty
cd app
rm -f src/*.tests
stet add "$package" local/ebbheap
