// Tells the web's schemes, and the addresses that begin with them, from other text.
//
// The claims spell the schemes out again, here and elsewhere, so that they don't share a slip.

const http = "http"
const https = "https"
const http_start = "{http}://"
const https_start = "{https}://"

// Whether a short form with this label could look like a web address.
pub fn is_web_scheme(label: Str) -> Bool {
  claim result == (label == "http" or label == "https")

  label == http or label == https
}

pub fn is_web_address(text: Str) -> Bool {
  claim result == (text.starts_with("http://") or text.starts_with("https://"))

  text.starts_with(http_start) or text.starts_with(https_start)
}

// Whether it's a web address with nothing after its two slashes.
pub fn is_empty_web_address(text: Str) -> Bool {
  claim result == (text == "http://" or text == "https://")

  text == http_start or text == https_start
}
