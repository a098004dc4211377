import test_tabs { BrowserTab, css, open_tab }

with test_tabs

fn ranges(tab: BrowserTab) -> List<Text> { tab.texts(css("#layers .ranges")) }

test "the samples are listed from the top down, each with its own periods" {
  tab = open_tab("/")
  expect tab.texts(css("#layers h4"))
    == ["Burnt coconut", "Pearl shell", "Candlenut", "Giant clam", "Oven charcoal"]
  expect tab.texts(css("#layers .soil small"))
    == ["Lab 600", "Lab 1100 − 400", "Lab 630", "Lab 960 − 400", "Lab 720"]
  expect ranges(tab) == [
    "On its own: AD 1285–1309, 1317–1344 or 1392–1413",
    "On its own: AD 1254–1283 or 1346–1390",
    "On its own: AD 1277–1298, 1328–1352 or 1384–1405",
    "On its own: AD 1292–1334 or 1400–1426",
    "On its own: AD 1251–1274 or 1354–1381",
  ]
  expect tab.is_visible("On their own: 12 periods, 341 likely years")
  expect tab.count(css("#layers .bar")) == 12
}

test "the order leaves each sample one period, and can be taken away again" {
  tab = open_tab("/")
  tab.click("Use the layer order")
  expect ranges(tab)
    == ["AD 1392–1413", "AD 1347–1390", "AD 1326–1353", "AD 1293–1333", "AD 1251–1275"]
  expect tab.is_visible("In order: 5 periods, 160 likely years")
  expect tab.has_text(css("#layers figcaption"), "down from 341,")

  nut = "#layers .layer-candlenut"
  expect tab.attribute(css("{nut} .bar"), "x") == "1326"
  expect tab.attribute(css("{nut} .bar"), "width") == "28"
  expect tab.attribute(css("{nut} .likely"), "d")?.starts_with("M1326,0 ") == true
  expect tab.attribute(css("{nut} .outline"), "d")?.starts_with("M1271,0 ") == true

  tab.click("Each on its own")
  expect tab.count(css("#layers .bar")) == 12 and tab.count(css("#layers .outline")) == 0
}
