# A script that starts at the package's top reads this with `.`. It's then in an empty program that
# has added the package as README.md says, and that's removed when the script ends. $package is the
# package's folder.

package=$(pwd)
scratch=$(mktemp -d)
trap 'rm -rf "$scratch"' EXIT

cd "$scratch"
stet new user tool empty
cd user
rm -f src/*.tests
stet add "$package" local/combinatorics
