# For scripts that use the package from a new project, as a user would. They source this file.

package=$PWD
folder=$(mktemp -d)
trap 'rm -rf "$folder"' EXIT

start_project() {
  cd "$(mktemp -d "$folder/user.XXXXXX")"
  stet new . tool empty
  stet add "$package" local/regroup
}
