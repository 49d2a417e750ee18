// Ties a walk's variables to those of the plain walk.

part of walk

spec fn Cursor.reading(self, space: Namespace, path: [u8]) -> Reading {
  text = if @link is some(link) { space.volumes.target_of(link.node.id) } else { path }
  Reading { link: @link, text, at: @at }
}

// Whether a walk has stopped where the plain one halted.
pub spec fn Stop.is_like(self, halt: Halt, space: Namespace, path: [u8]) -> Bool {
  text = @component.reading(space, path).text
  halt.problem == @problem
    and halt.folder == @folder
    and halt.link == @component.link
    and halt.at == @component.at
    and halt.path_offset == @path_offset
    and halt.at < text.size
    and halt.name == text[halt.at..end_of_run(text, halt.at, of_slashes: false)]
}

pub spec fn Cursor.is_real(self, space: Namespace) -> Bool {
  if @link is some(link) { link.is_real(space) }
}

// Whether a trail, with the folder that its walk ended in, tells all the volumes that it kept to.
pub spec fn covers(
  trail: Trail,
  last: Spot,
  first: Progress,
  space: Namespace,
  names: Names,
) -> Bool {
  every volumes: VolumeList {
    if trail.is_listed(space, volumes) and space.is_listed(last.mount, volumes) {
      space.is_listed(first.root.mount, volumes) and first.keeps_to(volumes, space, names)
    }
  }
}
