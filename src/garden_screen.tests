test "a full row of flowers has room for every name" {
  var game = Game.new(1), page = Frame.new((paint.page_columns, paint.page_rows))
  while game.stage() is :choosing(_) { game.decide(:spare) }
  generation = each(0..season_count)
  draw_flowering(edit page, game.current(), generation)
  screen = page.text()
  for at in 0..16 { expect screen.words().has(plant_name(generation, at)) }
}
