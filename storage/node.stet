// What a name stands for.

pub type Kind = file | folder | link

// Positions in the tree's lists of volumes, folders and links, and in one volume's table of files.
pub type VolumeId = u32
pub type FolderId = u32
pub type LinkId = u32
pub type FileSlot = u32

// No folder has this position.
pub const no_folder: FolderId = 0xffff_ffff

// `id` is a position in the table for that kind. It's reused after the node is removed.
pub data Node { kind: Kind, id: u32 }
