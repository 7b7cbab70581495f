// The sample and weeks that the first version of the program gave each plan.
//
// A saved plan holds only what was typed, so these numbers are part of what its file means. Don't
// edit them to follow the code, or share code with them. A new method needs a new field in the
// saved plan, so that the plans without that field keep this one.
import ./plan { Plan }

// (z₁ + z₂)² × 10¹², rounded up, for 1 to 99 alternatives. Each agrees with Python's mpmath,
// working to 50 digits.
const z_factors: [Int; 99] = [
  7_848_879_734_350, 9_505_036_745_197, 10_469_114_047_284, 11_151_102_862_664,
  11_678_968_173_675, 12_109_554_423_827, 12_473_122_166_300, 12_787_704_623_899,
  13_064_917_688_034, 13_312_683_323_012, 13_536_646_169_658, 13_740_970_248_236,
  13_928_815_194_026, 14_102_635_235_616, 14_264_374_618_377, 14_415_599_732_561,
  14_557_591_053_073, 14_691_408_719_494, 14_817_940_334_069, 14_937_936_466_096,
  15_052_037_471_435, 15_160_794_057_513, 15_264_683_266_111, 15_364_121_046_798,
  15_459_472_257_972, 15_551_058_702_185, 15_639_165_641_809, 15_724_047_127_341,
  15_805_930_388_824, 15_885_019_481_344, 15_961_498_331_630, 16_035_533_300_044,
  16_107_275_347_619, 16_176_861_878_998, 16_244_418_317_750, 16_310_059_459_369,
  16_373_890_638_583, 16_436_008_740_713, 16_496_503_081_441, 16_555_456_175_014,
  16_612_944_407_420, 16_669_038_628_320, 16_723_804_673_210, 16_777_303_825_460,
  16_829_593_226_339, 16_880_726_239_912, 16_930_752_778_621, 16_979_719_594_548,
  17_027_670_540_586, 17_074_646_805_190, 17_120_687_123_847, 17_165_827_969_978,
  17_210_103_727_625, 17_253_546_847_980, 17_296_187_991_521, 17_338_056_157_325,
  17_379_178_800_924, 17_419_581_941_885, 17_459_290_262_190, 17_498_327_196_328,
  17_536_715_013_936, 17_574_474_895_703, 17_611_627_003_199, 17_648_190_543_192,
  17_684_183_826_972, 17_719_624_325_144, 17_754_528_718_286, 17_788_912_943_857,
  17_822_792_239_669, 17_856_181_184_234, 17_889_093_734_237, 17_921_543_259_390,
  17_953_542_574_876, 17_985_103_971_584, 18_016_239_244_310, 18_046_959_718_091,
  18_077_276_272_807, 18_107_199_366_208, 18_136_739_055_453, 18_165_905_017_309,
  18_194_706_567_085, 18_223_152_676_406, 18_251_251_989_902, 18_279_012_840_907,
  18_306_443_266_215, 18_333_551_019_985, 18_360_343_586_830, 18_386_828_194_160,
  18_413_011_823_833, 18_438_901_223_144, 18_464_502_915_214, 18_489_823_208_805,
  18_514_868_207_610, 18_539_643_819_036, 18_564_155_762_532, 18_588_409_577_472,
  18_612_410_630_637, 18_636_164_123_302, 18_659_675_097_974,
]

pub spec fn sample(plan: Plan) -> Int {
  current = plan.install_rate.units * 10_000
  gap = plan.install_rate.units * plan.improvement.units
  spread = (2 * current + gap) * (200_000_000 - 2 * current - gap)
  (z_factors[plan.alternatives - 1] * spread).ceil_div(2_000_000_000_000 * gap * gap)
}

pub spec fn weeks(plan: Plan) -> Int {
  (sample(plan) * (plan.alternatives + 1)).ceil_div(7 * plan.daily_visitors)
}
