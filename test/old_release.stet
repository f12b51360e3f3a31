// What the before_* scripts share. Each starts the built server on the data that an earlier release
// left when it was killed. A scene can't, since real password hashes don't match there.
import codec
import gzip
import io
import sha256

// Makes the server's data folder from an embedded copy, whose journal is compressed.
pub fn restore(files: [(Str, [u8])]) {
  io.make_folders("data/blobs")
  io.save("data/blobs/-kit", "")
  for (name, bytes) in files {
    if name.strip_prefix("blobs/") is some(upload) {
      io.save("data/blobs/{upload}", bytes)
    } else if name.strip_suffix(".gz") is some(journal) {
      io.save("data/{journal}", gzip.decompress(bytes, max_output: 1 << 20))
    } else {
      io.save("data/{name}", bytes)
    }
  }
}

// `hash` is how the SHA-256 of the old release's reply begins.
pub fn expect_unchanged(reply: Str, hash: Str) {
  if not codec.hex(sha256.sha256(reply)).starts_with(hash) {
    panic("an old run's results have changed")
  }
}
