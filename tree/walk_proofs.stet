// The terms that the claims about a walk are written in, which also tie its variables to those of
// the plain walk. None of this is compiled.

part of walk

// Whether the folder is there, and the node is that folder or else a file or a link in it.
pub spec fn Found.is_real(self, space: Namespace) -> Bool {
  space.is_spot(@folder)
    and if @node.kind == :folder { @node.id == @folder.folder } else { space.is_in(@folder, @node) }
}

pub spec fn Found.is_inside(self, space: Namespace, root: Spot) -> Bool {
  @is_real(space) and space.contains(root, @folder)
}

pub spec fn Cursor.is_real(self, space: Namespace) -> Bool {
  if @link is some(link) { link.is_real(space) }
}

pub spec fn Cursor.is_inside(self, space: Namespace, root: Spot) -> Bool {
  if @link is some(link) { link.is_inside(space, root) }
}

// Whether its folder and its link are there. One in the caller's path is at the start of a name.
pub spec fn Stop.is_real(self, space: Namespace, path: [u8]) -> Bool {
  space.is_spot(@folder)
    and @component.is_real(space)
    and if @component.link is none {
      @component.at == @path_offset and path.get(@path_offset) is some(first) and first != '/'
    }
}

spec fn Cursor.reading(self, space: Namespace, path: [u8]) -> Reading {
  text = if @link is some(link) { space.volumes.target_of(link.node.id) } else { path }
  Reading { link: @link, text, at: @at }
}

// Whether a walk has stopped where the plain one halted.
pub spec fn Stop.is_like(self, halt: Halt, space: Namespace, path: [u8]) -> Bool {
  text = @component.reading(space, path).text
  halt.problem == @problem
    and halt.folder == @folder
    and halt.link == @component.link
    and halt.at == @component.at
    and halt.path_offset == @path_offset
    and halt.at < text.size
    and halt.name == text[halt.at..end_of_run(text, halt.at, of_slashes: false)]
}

// Whether a trail, with the folder that its walk ended in, tells all the volumes that it kept to.
pub spec fn covers(
  trail: Trail,
  last: Spot,
  first: Progress,
  space: Namespace,
  names: Names,
) -> Bool {
  every volumes: VolumeList {
    if trail.is_listed(space, volumes) and space.is_listed(last.mount, volumes) {
      space.is_listed(first.root.mount, volumes) and first.keeps_to(volumes, space, names)
    }
  }
}
