// The claims take each site's figures as given, so they're set down again here.

fn calm_floors(site: Site) -> List<Int> {
  List.filled_by(site.cloud_floor, z => z + 1).filter(floor => not site.gale_floors().has(floor))
}

test calm_floors {
  :meadow => [1, 2, 3, 4, 5]
  :pond   => [1, 2, 3, 4, 5, 6, 7, 8, 9]
  :pass   => [1, 2, 5, 8, 11]
  :rocks  => [11]
  :moon   => [1, 2, 3, 4, 5, 6, 7, 8, 9]
}

test "each site has its own stock of poles, and asks for its own residents and lanterns" {
  expect Site.all.map(site => site.poles) == [12, 14, 16, 12, 10]
  expect Site.all.map(site => site.residents_wanted) == [8, 32, 36, 30, 36]
  expect Site.all.map(site => site.lanterns().size) == [0, 3, 2, 0, 2]
}
