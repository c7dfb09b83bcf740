// Lets a test name a checksum by the contents that it stands for. The numbers come from GNU cksum,
// so that no test takes the program's word for one. To add a row, run `printf CONTENTS | cksum`.

pub table checksum(contents: Str) -> u32 {
  ""                            => 4294967295
  "1,2\n"                       => 1159966512
  "a"                           => 1220704766
  "a\n"                         => 2418082923
  "amendment 1\nwithdraw old\n" => 3524986882
  "b"                           => 975775277
  "b\n"                         => 2454254050
  "better plan\n"               => 1126285821
  "c"                           => 3895519217
  "c\n"                         => 2475711845
  "d"                           => 3758070155
  "draft\n"                     => 1917095873
  "FAIL\n"                      => 2351592628
  "log\n"                       => 877958266
  "new a\n"                     => 1404742829
  "new b\n"                     => 1372805412
  "new draft\n"                 => 3794133638
  "new\n"                       => 4264829891
  "notes\n"                     => 135111315
  "ok again\n"                  => 3788252777
  "ok\n"                        => 1191613487
  "old a\n"                     => 2252342431
  "old b\n"                     => 2217341206
  "old c\n"                     => 2247187857
  "old\n"                       => 2371713802
  "one\n"                       => 815791956
  "PASS\n"                      => 3292260158
  "plan\n"                      => 134999544
  "rig=4\n"                     => 170023272
  "same\n"                      => 2228247750
  "thumbs\n"                    => 1125500457
  "two\n"                       => 4132719841
  "two\nmore\n"                 => 1676657797
  "v1\n"                        => 4081086391
  "v2\n"                        => 4046035518
  "v3\n"                        => 4042340025
  "x"                           => 12738659
  "z\n"                         => 2164743594
  else                          => panic("these contents need a row in this table")
}

// "CHECKSUM SIZE", as cksum prints it and a document has it.
pub fn cksum(contents: Str) -> Text { "{checksum(contents)} {contents.size}" }
