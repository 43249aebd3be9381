// The limits for a route whose body lists many files or folders.
import server/http

pub const options = http.Options { max_body: 5 << 20, cpu: 1s }
