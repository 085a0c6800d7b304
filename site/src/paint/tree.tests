// Where each flame's line runs, for the tests of the saved picture.
pub fn paths_of(drawing: Tree) -> List<List<Point>> { drawing.limbs.map(limb => limb.path) }
