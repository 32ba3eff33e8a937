// A generic function is proved for the sizes that the package calls it with. These calls have
// everything proved in two and in three dimensions.
import ./space { Cut, Region }

pub fn split_2d(region: Region<2>, position: Int) -> (Region<2>, Region<2>) {
  space.split(region, Cut<2> { axis: space.longest_axis(region), position })
}

pub fn split_3d(region: Region<3>, position: Int) -> (Region<3>, Region<3>) {
  space.split(region, Cut<3> { axis: space.longest_axis(region), position })
}
