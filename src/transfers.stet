// Receiving and sending the files of builds and patches.
import server/attachments
import server/blobs
import server/http { Request }
import ./state { database }

pub const max_file_bytes = 1 << 40

pub const upload_options: http.Options = http.Options {
  max_body: max_file_bytes,
  stream_body: true,
  time_limit: 24h,
}

// The bytes at a URL never change, so any range may be sent, and a player can resume a download.
pub fn send(request: Request, file: attachments.File, name: Str, edit out: http.Stream) {
  head = http.user_file_download("application/octet-stream", name, [])
  blobs.send_with_headers(request, database.upload_folder(), file.blob, head, edit out)
}
