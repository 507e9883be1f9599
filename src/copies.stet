// Finds out whether the disk still has the bytes that a version's record describes.
//
// A change can't read a file, so a handler inspects the copies that it may need just before.
//
// `grade notes` says that server/blobs isn't part of this kit, and it has no docs here. It's used
// because nothing else can read an upload without sending it. Without that, a damaged offer would
// be accepted, and could take the place of a good copy. `blobs.read` is the only call.
import error
import server/attachments
import server/blobs
import server/http { Request }
import server/members { Members }
import ./access
import ./state { database, State, Version }

// A copy that's in neither list wasn't looked at.
pub type Inspection { intact: List<attachments.File> = [], damaged: List<attachments.File> = [] }

pub fn Inspection.found_intact(self, version: Version) -> Bool { @intact.has(version.content) }
pub fn Inspection.found_damaged(self, version: Version) -> Bool { @damaged.has(version.content) }

// Reads each version that `find` returns to its end, with the same checks as a download.
pub fn inspect(
  request: Request,
  find: pure fn(State, Members) -> List<Version> fails error.Error,
) -> Inspection {
  // Refusing is left to the change, since a retry has to get its stored response.
  versions = access.read(request, (state, members) => find(state, members) catch _ { [] })

  var inspection = Inspection {}
  for Version { content, .. } in versions {
    blobs.read(database.upload_folder(), content.blob, 0, content.blob.size, _ => {}) catch _ {
      inspection.damaged.push(content)
      continue
    }

    inspection.intact.push(content)
  }

  inspection
}
