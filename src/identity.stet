// Tells a plant's folder from any other that comes to have its path.
import io { Folder }
import ./places { Place }
import ./records
import ./survey

// A new folder may get the inode of one that was removed, and not every disk says when a folder was
// created, so the record counts too.
pub data Identity { device: Int, inode: Int, created: Int?, record: List<u8>? }

pub fn Identity.of(root: Folder, place: Place) -> Identity {
  folder = root.subfolder(place.text())
  stat = folder.stat() else fail root.error(place.text(), :missing)
  created: Int? = match FileInfo.id_of(folder.handle) {
    :ok(id) => id.created
    :unsupported => none
    :failed(reason) => fail root.error(place.text(), reason)
  }

  record = survey.read_if_present(folder, records.file_name)
  Identity { device: stat.device, inode: stat.inode, created, record }
}

pub fn Identity.is_at(self, root: Folder, place: Place) -> Bool {
  found = Identity.of(root, place) catch io.Error { reason: :missing | :not_folder | :link, .. } {
    return false
  }

  found == self
}
