fn kite() -> Ownership {
  Ownership {
    lead: "lea",
    folders: Map.of_pairs([("src/", ["ann", "bob"]), ("src/net/", ["cyd"]), ("café/", ["di"])]),
  }
}

test "the nearest folder decides who reviews a file" {
  expect kite().reviewers_for("src/net/tls/key.c", "zed") == ["cyd"]
  expect kite().reviewers_for("src/main.c", "zed") == ["ann", "bob"]
  expect kite().reviewers_for("café/é.txt", "zed") == ["di"]
}

test "a folder doesn't hold a file whose name only starts like it" {
  expect kite().reviewers_for("src/network.c", "zed") == ["ann", "bob"]
  expect kite().reviewers_for("src/net", "zed") == ["ann", "bob"]
}

test "a maintainer's own work goes to the others, or else to the folder above" {
  expect kite().reviewers_for("src/main.c", "ann") == ["bob"]
  expect kite().reviewers_for("src/net/dns.c", "cyd") == ["ann", "bob"]
}

test "the lead reviews what the table leaves out" {
  var ownership = kite()
  expect ownership.reviewers_for("README", "zed") == ["lea"]
  expect ownership.reviewers_for("README", "lea").is_empty()

  ownership.folders["/"] = ["ann"]
  expect ownership.reviewers_for("README", "zed") == ["ann"]
  expect ownership.reviewers_for("README", "ann") == ["lea"]
}

test "a path has one spelling" {
  expect is_file_path(each("a", ".ci/run", "a b/c..d"))
  expect not is_file_path(each("", "/a", "a/", "a//b", "./a", "a/../b", `a\b`, "a\nb"))
  expect is_folder(each("/", "a/", "a/b/"))
  expect not is_folder(each("", "a", "/a/", "//", "../"))
}
