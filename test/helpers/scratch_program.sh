# A script that starts at the project's top sources this, to move into an empty program that has
# added the package as acme/rollups. The program is removed when the script ends.
package=$PWD
program=$(mktemp -d)
trap 'rm -rf "$program"' EXIT
cd "$program"
stet new . tool empty > /dev/null
stet add "$package" acme/rollups > /dev/null
