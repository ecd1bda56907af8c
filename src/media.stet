// A file that screens download. They know it by its hash, so a screen that has an older file from
// the same address doesn't count as having this one.
import json { Json }
import url

pub type Sha256 = Text
  where it.size == 64 and it.bytes.all(c => c is '0'..='9' | 'a'..='f'),
    "must be 64 lower-case hex digits"

pub type Address = Text
  where it.size <= 2_000 and is_web_address(it), "must be an http or https URL"

fn is_web_address(text: Str) -> Bool {
  parts = url.parse(text) else return false
  scheme = parts.normalized_scheme() else return false
  host = parts.normalized_host() else return false
  (scheme == "http" or scheme == "https") and not host.is_empty()
}

pub data File is Json { url: Address, sha256: Sha256 }

expect is_web_address("https://media.example/a.mp4")
expect not is_web_address(each("file:///a.mp4", "/a.mp4", "https://", "https://a b/", ""))
