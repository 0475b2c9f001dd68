import ./flood { Culvert }
import ./helpers { cell, levee, survey_of }

// A levee closes the coast, and a culvert under it lets the sea into the nearer of two basins.
fn harbor() -> Survey {
  pipe = Culvert { from: cell(0, 1), to: cell(2, 1), invert: 0.75 }
  survey_of(["~0021", "~0030"], [levee([cell(1, 0), cell(1, 1)], 2.5)], [pipe])
}

const header = "ncols 5\nnrows 2\nxllcorner 1000\nyllcorner 2000\ncellsize 10\nNODATA_value -9999\n"

expect Report.edited_map.text(harbor()) == "{header}-1 2.5 0 2 1\n-1 2.5 0 3 0\n"
expect Report.flood_levels.text(harbor()) == "{header}-1 2.5 0.75 2 2\n-1 2.5 0.75 3 2\n"

expect Report.low_spots.text(harbor()) == """
  low_spot,level,column,row,x,y,cells_behind,lowest_ground
  culvert 1,0.750,2,1,1025,2005,2,0.000
  ground,2.000,3,0,1035,2015,2,0.000

  """

expect Report.culverts.text(harbor()) == """
  culvert,invert,column_1,row_1,x_1,y_1,column_2,row_2,x_2,y_2
  culvert 1,0.750,0,1,1005,2005,2,1,1025,2005

  """
