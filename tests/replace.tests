import ./helpers { are_near, indexes, sample_of }
import ./maps { field, grid }

test "an inaccessible site gives its place to the next reserve" {
  drawn = sample_of(grid(8), size: 3, reserves: 2, seed: 1)
  var sample = copy drawn
  expect sample.replace(drawn.sites[1].index) == drawn.reserves[0]
  expect sample.sites == [drawn.sites[0], drawn.reserves[0], drawn.sites[2]]
  expect sample.reserves == [drawn.reserves[1]]
  expect sample.inaccessible == [drawn.sites[1]]
}

test "a replacement can be replaced, until the reserves run out" {
  drawn = sample_of(grid(8), size: 1, reserves: 2, seed: 1)
  var sample = copy drawn
  for reserve in drawn.reserves { expect sample.replace(sample.sites[0].index) == reserve }
  expect sample.replace(sample.sites[0].index) fails :no_reserves_left
  expect sample.sites == [drawn.reserves[1]]
  expect sample.inaccessible == [drawn.sites[0], drawn.reserves[0]]
}

test "reporting a site twice doesn't use a second reserve" {
  var sample = sample_of(grid(8), size: 3, reserves: 2, seed: 1)
  flooded = sample.sites[0].index
  _ = sample.replace(flooded)
  expect sample.replace(flooded) fails :not_in_sample(_)
  expect sample.reserves.size == 1
}

test "only a site that's to be visited can be replaced" {
  drawn = sample_of(grid(8), size: 3, reserves: 2, seed: 1)
  var sample = copy drawn
  expect sample.replace(each(-1, 64, drawn.reserves[0].index)) fails :not_in_sample(_)
  expect indexes(sample.sites + sample.reserves) == indexes(drawn.sites + drawn.reserves)
}

test "a site that's already replaced is refused as such, though there are no reserves either" {
  var sample = sample_of(field(), size: 5, reserves: 1, seed: 1)
  expect sample.replace(19).index == 14
  expect sample.replace(19) fails :not_in_sample(19)
  expect sample.replace(14) fails :no_reserves_left
  expect indexes(sample.sites) == [14, 5, 7, 15, 8]
  expect are_near(sample.analysis_weights(), List.filled(5, 4.0))
}
