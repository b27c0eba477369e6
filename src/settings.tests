// The settings, by the keys.
import ./driver { Driver, escape, right, zigzag }
import ./plan { Plan }
import ./site { Site }

test "the settings open from any page, even while a string is being hung" {
  var driver = zigzag()
  expect driver.press("{each("2", "3", "a", "g")},").contains("Head height")
}

test "the settings change the courtyard, the stock, the bulbs and the head height" {
  var driver = zigzag()
  screen = driver.press(",20\t10\t2.5\t25 7.32 15 15\t1\t0\t0.7\r")
  expect screen.contains("Courtyard, 20.00 m by 10.00 m") and screen.contains("O1  28 of 1800 W")
  site = driver.app.plan.site
  expect site.stock == [732, 1500, 2500] and site.head_height == 250 and site.bulbs.drop == 0
}

test "the settings end with the extensions' lengths and their limit" {
  var driver = Driver.new()
  screen = driver.press(",")
  expect screen.contains("Extension lengths (m) 5 10 20 30")
  expect screen.contains("Extension limit (W)   1200")
  _ = driver.press("{"\t".repeat(7)}40 0.5 7.5 40\t900.5\r")
  expect driver.app.plan.site == Site { extension_stock: [50, 750, 4000], extension_limit: 900.5 }
}

test "the extensions' settings have to be lengths and a power" {
  (answers, refusal) = each(
    ("5 0", "Extension lengths must be from 0.01 to 1000.00 m, in whole cm."),
    ("5,10", "Extension lengths must be from 0.01 to 1000.00 m, in whole cm."),
    ("\t0", "Extension limit must be from 0.1 to 100000 W, in whole tenths."),
  )

  var driver = Driver.new()
  _ = driver.press(",{"\t".repeat(7)}{answers}\r")
  expect driver.form_notice() == refusal and driver.app.plan == Plan.new()
}

test "settings can't strand what's already in the plan" {
  var driver = zigzag()
  expect driver.press(",8.99\r").contains("an anchor or a walkway outside")
  expect driver.press("{escape},\t\t\t10 25\r").contains("A 15.00 m string is up")
  expect driver.press("{escape},\t\t\t10,25\r").contains("String lengths must be from 1.00")
  expect driver.press("{escape},\t\t\t\t0\r").contains("Bulb spacing must be from 0.01 to 2.00 m")
  expect driver.app.plan == zigzag().app.plan
}

test "the cursor stays in a courtyard that shrinks" {
  var driver = Driver.new()
  expect driver.press("{right.repeat(20)},4\r").contains("4.00 m across")
}
