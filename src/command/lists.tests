// Lists that the command's tests share.

pub const level = """
  name,size,unpack_ms,needed_ms
  menu,10MB,20,0
  town,40MB,100,600
  boss,30MB,50.5,650
  """

pub const header = "name,size,unpack_ms,needed_ms\n"
pub const two_rows = header + "b,100MB,0,5000\na,1MB,0,0\n"

pub const poor_order = """
  name,size,unpack_ms,needed_ms,after,owner
  boss music,100MB,50,5000,,audio
  shaders,10MB,100,4000,,tech
  skin,20MB,40,3000,shaders,"art, characters"
  terrain,50MB,100,500,,art
  hero,30MB,60,0,skin,art
  """

pub const better_order = """
  name,size,unpack_ms,needed_ms,after,owner
  shaders,10MB,100,4000,,tech
  skin,20MB,40,3000,shaders,"art, characters"
  hero,30MB,60,0,skin,art
  terrain,50MB,100,500,,art
  boss music,100MB,50,5000,,audio

  """

pub const mostly_late = """
  name,size,unpack_ms,needed_ms
  hud,10MB,0,0
  hero,40MB,0,0
  docks,30MB,0,600
  crowd,50MB,0,700
  market,10MB,0,1000
  storm,20MB,0,950
  music,10MB,0,9000
  """

pub fn rows_in_order(list: Str, order: [Int]) -> Text {
  lines = list.lines()
  "{lines[0]}\n" + order.map(row => "{lines[row + 1]}\n").join("")
}
