import ./analyst { screen_after }
import ./key_codes { escape }
import ./samples { river, sample }

test "the list of questions says what each is worth" {
  expect screen_after(river(), "")[4..6] == ["Safe water? 22 1 6.6", "Owns a boat? 20 4 20.0"]
  expect screen_after(river(), "w{escape}") == screen_after(river(), "")
}

test "raising the minimum marks the questions that fall short" {
  expect screen_after(river(), "+".repeat(16))[4..6]
    == ["Safe water? 22 1 6.6 thin", "Owns a boat? 20 4 20.0 too few"]
}

test "the list of questions and the weights screen use the capped weights" {
  expect screen_after(sample("5"), "", minimum: 100)
    .has("How long to the nearest health post? 294 2 130.0")
  weights = screen_after(sample("5"), "w")
  expect weights.has("Village Porto Novo 2,100 150 2,509 16.7 people")
  expect weights.any(line => line.starts_with("Village Alto Jauari 980 4 506 "))
}
