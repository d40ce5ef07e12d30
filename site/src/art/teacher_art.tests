test "she smiles just when her words are glad, however the plank lies" {
  (remark, slope) = (Remark.all[each(0..Remark.all.size)], F32(each(-0.3, 0.0, 0.25)))
  is_smiling = expression(remark, slope).face.mouth is :smile | :laugh
  expect is_smiling == (remark is :breeze | :sipping | :finished | :greeting)
}

test "she doesn't gape at the sleeping toddlers, however the plank lies" {
  shown = expression(Remark.nap, F32(each(-0.3, 0.0, 0.25)))
  expect shown.face.eyes != :wide and shown.face.mouth != :gasp and shown.worry == 0
}
