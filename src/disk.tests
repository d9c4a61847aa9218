// Looks into the folder "shelf", and spoils its files behind the program's back.
import file_details
import io
import system { FakeDisk }

with Fs, Disk, FileInfo, FileControl = FakeDisk.new()

pub fn files() -> Map<Text, List<u8>> {
  Map.of(io.list_names("shelf"), file => (file, io.read("shelf/{file}")))
}

pub fn is_in_a_file(text: Str) -> Bool { Fs.files.any((_, bytes) => bytes.contains(text)) }

pub fn is_link(file: Str) -> Bool {
  file_details.metadata("shelf/{file}", follow: false)?.kind == :link
}

pub const note = "Start at the door."

// What a file may be found to be.
pub type Spoil =
  | untouched
  | removed
  | damaged
  | holding(Text)
  | noted
  | noted_and_unreadable
  | private
  | read_only
  | unreadable
  | empty_folder
  | full_folder
  | near_link  // It's moved to shelf/orders, and leaves a link.
  | far_link   // It's moved to setter, beside the shelf, and leaves a link.
  | broken_link

pub fn spoil(file: Literal, how: Spoil) {
  path: Path = "shelf/{file}"
  io.make_folders("shelf")
  if how is :removed | :empty_folder | :full_folder | :broken_link { io.remove(path) }
  match how {
    :untouched | :removed => {}
    :damaged => io.save(path, "[")
    :holding(text) => io.save(path, text)
    :noted => io.append_lines(path, "{note}\n")
    :noted_and_unreadable => {
      spoil(file, :noted)
      spoil(file, :unreadable)
    }
    :private => file_details.chmod(path, 0o600)
    :read_only => file_details.chmod(path, 0o444)
    :unreadable => file_details.chmod(path, 0)
    :empty_folder => io.make_folders(path)
    :full_folder => io.make_folders("{path}/drafts")
    :near_link => move_and_link(file, "shelf/orders", "orders")
    :far_link => move_and_link(file, "setter", "../setter")
    :broken_link => file_details.make_symlink("gone", path)
  }
}

fn move_and_link(file: Literal, folder: Path, from_shelf: Path) {
  io.make_folders(folder)
  io.rename("shelf/{file}", "{folder}/{file}")
  file_details.make_symlink("{from_shelf}/{file}", "shelf/{file}")
}
