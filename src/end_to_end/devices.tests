// Device files for the end-to-end tests. Each has one model, the lite, and the modes play and
// system. Reports give line numbers, so a test that needs another line adds it at the end.

// Nothing is remembered: the ways into the menu and out of it are both a "to".
pub const home_switches_to_menu = """
  model=lite,buttons=a+b+x+y+r1+home+power
  mode=play,start
  mode=system,menu
  tap=home+r1,do=screenshot,reserved
  in=play,tap=home,to=system
  in=system,tap=a,do=choose
  in=system,tap=b,to=play
  """

// A game's own modes get no way to the menu from the device.
pub const home_opens_menu_in_play = """
  model=lite,buttons=a+b+x+y+select+home
  mode=play,start
  mode=system,menu
  in=play,tap=home,open=system
  in=system,tap=b,back
  """

// The way to the menu has no "in", so it works in a game's modes unless they're exclusive.
pub const home_opens_menu = """
  model=lite,buttons=a+b+x+y+select+home
  mode=play,start
  mode=system,menu
  tap=home,open=system
  in=system,tap=b,back
  """

// A game's longer hold can take over the way to the menu. B goes back in a game's modes too.
pub const holding_home_opens_menu = """
  model=lite,buttons=a+b+x+y+home+power
  mode=play,start
  mode=system,menu
  hold=home,open=system
  in=system,tap=a,do=choose
  tap=b,back
  """

pub const power_off = "hold=power,ms=2000,do=power_off,reserved"

// Its menu works as in `home_opens_menu`.
pub const power_is_reserved = """
  model=lite,buttons=a+b+x+y+home+power
  mode=play,start
  mode=system,menu
  {power_off}
  tap=home,open=system
  in=system,tap=b,back
  """

// Adds a second model, the pro, which has the lite's buttons and l4.
pub fn with_l4_model(device: Str) -> Text {
  lite = device.lines()[0]
  "{device}\n{lite.replace("model=lite", "model=pro")}+l4"
}
