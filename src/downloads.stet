// Sends players the files of builds and patches.
import server/http { Request }
import server/saved_state
import ./damage
import ./state { Look }

// The bytes at a URL never change, so any range may be sent, and a player can resume a download.
pub fn send(request: Request, look: Look, name: Str, edit out: http.Stream) {
  // Marking the file is the only change that a player can set off. It needs no rate limit, since a
  // marked file's download doesn't get this far.
  claim never uses saved_state.Store except [damage.mark]

  head = http.user_file_download("application/octet-stream", name, [])
  http.any_write_in_read(edit out, stream => {
    opened = damage.open(look)
    stream.send_file(request, opened, head.header("etag", "\"{look.file.sha256}\"")) catch e {
      // This marks it if it was cut short meanwhile.
      _ = as_cleanup(() => damage.open(look)) catch _ {}
      fail e
    }
  })
}
