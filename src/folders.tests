import file_details
import system { FakeDisk }

test "a link to nothing isn't a missing file"
    with Fs, Disk, FileInfo, FileControl = FakeDisk.new() {
  expect read_if_present("routes.csv") is none
  file_details.make_symlink("gone.csv", "routes.csv")
  expect read_if_present("routes.csv") fails io.Error { reason: :missing, .. }
}
