// Tests that games which earlier releases saved still open.
import bytes
import codec
import json
import ./samples { duel, plan, skip_to, split_dodge }
import ./stories { story }

test "the open offers of a game that was saved before they held fuel all lapse" {
  var game = duel()
  game.schedule("ann", "a", plan("x", 9, :ahead, each(1, 9)))
  proposals: List<Proposal> = [
    Proposal { id: "offer", terms: split_dodge() },
    Proposal { id: "ask", terms: Terms { ..split_dodge(), offer: none } },
    Proposal { id: "answered", terms: split_dodge(), answer: :declined },
  ]

  Game { title, instructor, tracks, satellites, seconds_per_hour, stage, .. } = game
  saved = GameV1 { title, instructor, tracks, satellites, seconds_per_hour, stage, proposals }
  upgraded = Game.upgrade(saved)
  expect upgraded.proposals.map(it => it.status(0)) == [:expired, :open, :declined]
  expect Game { ..upgraded, proposals: [] } == Game { ..game, sweeps: [] }
}

// A duel at hour 13, as the last release before stories saved it. Ann has the private burn "at-2",
// Bo has the shared "at-20", and they've agreed on the split dodge.
const saved_duel = """
  iQAAdxIYKGwtwkXya3WKDJrs0ALBMqMbAKST1qED2F1fnVbSQXDAgCqGBAhhCrgVp53zvGDQgwcY5XYMmsAqrwIIQWJBYUAY
  MIMHGOV2DJrA5FYDEkhXZWVrIG9uZRkQDqIGKRUpLZww3zDkN6FWgt8w2F1DYW5uQ2FuboKTE5gfAACDkxOYHwyaIDhvDEFh
  ggEX2iNFcG9sYXIAgnlrkaWiAwpAYUHYXcDHb4MHGOV2DJrA5FYCAkRhdC0ywN3ngwcY5XYMmsAqrwIIQXAKgt8w2F1CYm9C
  Ym+CkxOYHwAAg5MTmB8MmgEyDEFiggEX2iNDbG93AIJ5a5GlogMKQGFB2F3ALOCDBxjldgyawCqvARRFYXQtMjDA3eeDBxjl
  dgyawORWAxJBcApDaWRhDaID3zCHe8S+RXBvbGFyoQLaI98wGDBFbm9ydGgYYENsb3ehAtoj3zAARW5vcnRoGDA=
  """

fn open_saved(base64: Str) -> Game {
  row = codec.from_base64(base64.replace("\n", "")) else panic("it's base64")
  bytes.read_row<Game>(row) else panic("a saved game still opens")
}

test "a game that was saved before stories has only the sweeps and hours since then" {
  var game = open_saved(saved_duel)
  opened = story(game, "ida", 48, "a", "b")
  expect opened.forecasts == [] and opened.now?.sweep_hour == 12 and opened.burns.size == 4
  expect opened.burns.all(it => it.shared_hour is none and it.planned_hour is none)

  game.share("ann", "a", "at-2")
  game.share("bo", "b", "at-20")
  skip_to(edit game, 29)
  later = story(game, "ida", 48, "a", "b")
  expect later.forecasts.map(it => it.sweep_hour) == [18, 24]
  expect later.burns.map(it => it.shared_hour) == [some(13), none, none, none]
  expect later.burns.all(it => it.planned_hour is none)
}

test "a drop leaves out its shared_hour if an earlier release didn't record it" {
  var game = open_saved(saved_duel)
  expect story(game, "ann", 48, "a", "b").dropped == []

  game.cancel("bo", "b", "at-20")
  expect json.encode(story(game, "ann", 48, "a", "b")).contains(
    `"dropped":[{"satellite":"b","id":"at-20","hour":20,"direction":"ahead","fuel":1,"canceled_hour":13}]`
  )
}

// The example week at hour 23, as the last release before drops saved it. Ann shared a burn at hour
// 19, and has just canceled it.
const saved_week = """
  igAAdxIYKGwtwkXya6t7dYoMmuzQAsEyoxsApJPWYEdFeGFtcGxlGRAOpgYpFSktnDDfMOQ3oVaC3zDYXUNhbm5DYW5ugpMT
  mB8AAIOTE5gfDJolJRJFYXN0ZXKCARfaI0Vwb2xhcgCCeWuRpWAHgt8w2F1DYm9iQ2JvYoKTE5gfKRmQAYOTE5gfDJowGOgS
  RWJpcmNoggEX2iNGdGlsdGVkAIJ5a5GlYAeC3zDYXUNjeWRDY3lkgpMTmB8iOfMBg5MTmB8Mmik5OwISRWNlZGFyggEX2iNH
  ZXF1YXRvcgCCeWuRpWAH4IKTE5gfCzk/BoOTE5gfDJoTOXcFEkZyb2NrZXSCARfaI0ZqdW5rLTEAgnlrkaVgAOCCkxOYHzgr
  GRAOg5MTmB8MmjgzGQ8LEkVwYW5lbIIBF9ojRmp1bmstMgCCeWuRpWAA4IKTE5gfGCo5exWDkxOYHwyaGDE5fRISRGJvbHSC
  ARfaI0ZqdW5rLTMAgnlrkaVgAKQC8msMmqYEnDDfMOQ3LOCDkxOYHwyaAAAARWFzdGVyggEX2iNFcG9sYXIAYIOTE5gfDJop
  GZABAEViaXJjaIIBF9ojRnRpbHRlZABgg5MTmB8MmiI58wEARWNlZGFyggEX2iNHZXF1YXRvcgBgg5MTmB8Mmgs5PwYARnJv
  Y2tldIIBF9ojRmp1bmstMQBgg5MTmB8MmjgrGRAOAEVwYW5lbIIBF9ojRmp1bmstMgBgg5MTmB8MmhgqOXsVAERib2x0ggEX
  2iNGanVuay0zAGAApgScMN8w5Dcs4IOTE5gfDJoADgZFYXN0ZXKCARfaI0Vwb2xhcgBgg5MTmB8MmisZQgEGRWJpcmNoggEX
  2iNGdGlsdGVkAGCDkxOYHwyaIDn3AQZFY2VkYXKCARfaI0dlcXVhdG9yAGCDkxOYHwyaEDkDBgZGcm9ja2V0ggEX2iNGanVu
  ay0xAGCDkxOYHwyaODAZAw0GRXBhbmVsggEX2iNGanVuay0yAGCDkxOYHwyaGCY5ehQGRGJvbHSCARfaI0ZqdW5rLTMAYAam
  BJww3zDkNyzgg5MTmB8MmiYFDEVhc3RlcoIBF9ojRXBvbGFyAGCDkxOYHwyaLBkTAQxFYmlyY2iCARfaI0Z0aWx0ZWQAYIOT
  E5gfDJopOSoCDEVjZWRhcoIBF9ojR2VxdWF0b3IAYIOTE5gfDJoTOcMFDEZyb2NrZXSCARfaI0ZqdW5rLTEAYIOTE5gfDJo4
  KRn2CwxFcGFuZWyCARfaI0ZqdW5rLTIAYIOTE5gfDJoYJDmGEwxEYm9sdIIBF9ojRmp1bmstMwBgDKYEnDDfMOQ3LOCDkxOY
  HwyaJSUSRWFzdGVyggEX2iNFcG9sYXIAYIOTE5gfDJowGOgSRWJpcmNoggEX2iNGdGlsdGVkAGCDkxOYHwyaKTk7AhJFY2Vk
  YXKCARfaI0dlcXVhdG9yAGCDkxOYHwyaEzl3BRJGcm9ja2V0ggEX2iNGanVuay0xAGCDkxOYHwyaODMZDwsSRXBhbmVsggEX
  2iNGanVuay0yAGCDkxOYHwyaGDE5fRISRGJvbHSCARfaI0ZqdW5rLTMAYBJDaWRhF6YD3zCHe8S+RXBvbGFypQLaI98wCERy
  aWdhGB5Eb3NsbxgoRGxpbWEYOkVxdWl0bxhGRG5vbWUYVEZ0aWx0ZWSlAtoj3zAQRWNhaXJvGB5Eb3NsbxgsRXBlcnRoGDRF
  ZGVsaGkYTkRjb3JrGFRHZXF1YXRvcqUC2iPfMBgYRWFjY3JhGCxFcGVydGgYOkVxdWl0bxhARGJhbGkYTERmaWppGFRGanVu
  ay0xowLaI98wGExEZmlqaRhkRWNhaXJvGJpEbm9tZRioRmp1bmstMqMC2iPfMBhsRWFjY3JhGHxEbGltYRiIRWRlbGhpGKhG
  anVuay0zowLaI98wGFxEcmlnYRiURGJhbGkYokRjb3JrGKg=
  """

test "a game that was saved before drops has its instructor, and none of its earlier drops" {
  game = open_saved(saved_week)
  expect game.hour == 23 and game.instructor == "ida"
  for user in ["ann", "bob", "cyd", "ida"] {
    opened = story(game, user, 30, "aster", "birch")
    expect opened.dropped == [] and opened.burns == [] and opened.forecasts.size == 4
  }
}
