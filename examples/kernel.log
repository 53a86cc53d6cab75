# A made-up trace with two dangerous circles and a protected one.
[ 3.102885] init   take    mount_table   fs/open.c:114
[ 3.103245] init   take    dir_cache     fs/open.c:121
[ 3.106917] netd   take    net_big_lock  net/tcp.c:106
[ 3.109978] netd   take    socket        net/tcp.c:113
[ 3.111419] netd   take    route_table   net/tcp.c:120
[ 3.114726] netd   take    heap          net/tcp.c:127
[ 3.118498] netd   release heap          net/tcp.c:156
[ 3.121725] netd   release route_table   net/tcp.c:159
[ 3.122498] netd   release socket        net/tcp.c:162
[ 3.125006] netd   release net_big_lock  net/tcp.c:165
[ 3.128425] netd   take    net_big_lock  net/route.c:69
[ 3.128772] netd   take    route_table   net/route.c:76
[ 3.131459] netd   take    socket        net/route.c:83
[ 3.132170] netd   release socket        net/route.c:119
[ 3.132527] netd   release route_table   net/route.c:122
[ 3.135989] netd   release net_big_lock  net/route.c:125
[ 3.137190] netd   take    disk_queue    dev/ata.c:66
[ 3.139480] netd   take    timer         dev/ata.c:73
[ 3.142872] netd   release timer         dev/ata.c:116
[ 3.144527] netd   release disk_queue    dev/ata.c:119
[ 3.146252] netd   take    net_big_lock  net/tcp.c:106
[ 3.147290] shell  take    file_table    fs/read.c:92
[ 3.147615] shell  take    inode         fs/read.c:99
[ 3.151604] shell  take    buffer_cache  fs/read.c:106
[ 3.154196] shell  take    page_alloc    fs/read.c:113
[ 3.154777] shell  release file_table    fs/read.c:142
[ 3.155042] shell  release inode         fs/read.c:145
[ 3.157583] shell  release buffer_cache  fs/read.c:148
[ 3.158317] shell  release page_alloc    fs/read.c:151
[ 3.160672] shell  take    address_space mm/fault.c:50
[ 3.161467] shell  take    page_cache    mm/fault.c:57
[ 3.164825] shell  release page_cache    mm/fault.c:100
[ 3.165935] shell  release address_space mm/fault.c:103
[ 3.169383] shell  take    tty           dev/tty.c:33
[ 3.170547] init   take    inode         fs/open.c:128
[ 3.173336] shell  take    console       dev/tty.c:40
[ 3.177155] shell  release console       dev/tty.c:83
[ 3.180995] shell  release tty           dev/tty.c:86
[ 3.182286] init   take    buffer_cache  fs/open.c:135
[ 3.182897] init   take    disk_queue    fs/open.c:142
[ 3.186343] init   release mount_table   fs/open.c:164
[ 3.189063] init   release dir_cache     fs/open.c:167
[ 3.192639] shell  take    mount_table   fs/rename.c:142
[ 3.193185] netd   take    socket        net/tcp.c:113
[ 3.197032] netd   take    route_table   net/tcp.c:120
[ 3.197070] netd   take    heap          net/tcp.c:127
[ 3.198531] init   release inode         fs/open.c:170
[ 3.202520] init   release buffer_cache  fs/open.c:173
[ 3.204277] init   release disk_queue    fs/open.c:176
[ 3.204731] init   take    proc_table    kern/fork.c:114
[ 3.205406] netd   release heap          net/tcp.c:156
[ 3.206005] netd   release route_table   net/tcp.c:159
[ 3.208335] shell  take    inode         fs/rename.c:149
[ 3.208478] shell  take    dir_cache     fs/rename.c:156
[ 3.209649] shell  release dir_cache     fs/rename.c:192
[ 3.212256] shell  release inode         fs/rename.c:195
[ 3.213223] init   take    address_space kern/fork.c:121
[ 3.213371] init   take    page_alloc    kern/fork.c:128
[ 3.214365] init   release page_alloc    kern/fork.c:164
[ 3.217689] init   release address_space kern/fork.c:167
[ 3.217816] init   release proc_table    kern/fork.c:170
[ 3.218785] init   take    proc_table    kern/sched.c:104
[ 3.220454] init   take    run_queue     kern/sched.c:111
[ 3.221754] init   take    timer         kern/sched.c:118
[ 3.223012] init   release timer         kern/sched.c:154
[ 3.224624] netd   release socket        net/tcp.c:162
[ 3.227240] netd   release net_big_lock  net/tcp.c:165
[ 3.229217] init   release run_queue     kern/sched.c:157
[ 3.232936] init   release proc_table    kern/sched.c:160
[ 3.236713] init   take    tty           dev/tty.c:33
[ 3.239341] shell  release mount_table   fs/rename.c:198
[ 3.241911] shell  take    page_cache    mm/cache.c:103
[ 3.244023] shell  take    inode         mm/cache.c:110
[ 3.246767] shell  release inode         mm/cache.c:153
[ 3.250458] shell  release page_cache    mm/cache.c:156
[ 3.250755] shell  take    mount_table   fs/open.c:114
[ 3.254602] shell  take    dir_cache     fs/open.c:121
[ 3.254781] shell  take    inode         fs/open.c:128
[ 3.255291] shell  take    buffer_cache  fs/open.c:135
[ 3.257960] shell  take    disk_queue    fs/open.c:142
[ 3.260711] init   take    console       dev/tty.c:40
[ 3.262600] init   release console       dev/tty.c:83
[ 3.264162] init   release tty           dev/tty.c:86
[ 3.265007] init   take    address_space mm/fault.c:50
[ 3.268512] netd   take    proc_table    kern/sched.c:104
[ 3.272024] shell  release mount_table   fs/open.c:164
[ 3.275539] shell  release dir_cache     fs/open.c:167
[ 3.278812] netd   take    run_queue     kern/sched.c:111
[ 3.281950] netd   take    timer         kern/sched.c:118
[ 3.283708] netd   release timer         kern/sched.c:154
[ 3.285664] init   take    page_cache    mm/fault.c:57
[ 3.288096] init   release page_cache    mm/fault.c:100
[ 3.288415] netd   release run_queue     kern/sched.c:157
[ 3.292035] netd   release proc_table    kern/sched.c:160
[ 3.295386] shell  release inode         fs/open.c:170
[ 3.295726] shell  release buffer_cache  fs/open.c:173
[ 3.297251] shell  release disk_queue    fs/open.c:176
[ 3.298496] shell  take    entropy       dev/random.c:101
[ 3.301917] shell  release entropy       dev/random.c:151
[ 3.302298] editor take    mount_table   fs/open.c:114
[ 3.304348] editor take    dir_cache     fs/open.c:121
[ 3.307779] editor take    inode         fs/open.c:128
[ 3.308047] editor take    buffer_cache  fs/open.c:135
[ 3.308830] editor take    disk_queue    fs/open.c:142
[ 3.312176] editor release mount_table   fs/open.c:164
[ 3.315369] editor release dir_cache     fs/open.c:167
[ 3.316075] init   release address_space mm/fault.c:103
[ 3.319514] editor release inode         fs/open.c:170
[ 3.323409] editor release buffer_cache  fs/open.c:173
[ 3.323431] init   take    page_cache    mm/cache.c:103
[ 3.325611] init   take    inode         mm/cache.c:110
[ 3.328474] init   release inode         mm/cache.c:153
[ 3.328776] init   release page_cache    mm/cache.c:156
[ 3.330204] editor release disk_queue    fs/open.c:176
[ 3.334147] editor take    page_cache    mm/cache.c:103
[ 3.336854] editor take    inode         mm/cache.c:110
[ 3.338107] editor release inode         mm/cache.c:153
[ 3.339975] editor release page_cache    mm/cache.c:156
[ 3.341197] editor take    address_space mm/fault.c:50
[ 3.344345] editor take    page_cache    mm/fault.c:57
[ 3.346113] editor release page_cache    mm/fault.c:100
[ 3.350057] editor release address_space mm/fault.c:103
[ 3.351790] editor take    file_table    fs/read.c:92
[ 3.354492] editor take    inode         fs/read.c:99
[ 3.355633] editor take    buffer_cache  fs/read.c:106
[ 3.356423] editor take    page_alloc    fs/read.c:113
[ 3.359123] editor release file_table    fs/read.c:142
[ 3.359431] editor release inode         fs/read.c:145
[ 3.363049] editor release buffer_cache  fs/read.c:148
[ 3.364536] editor release page_alloc    fs/read.c:151
[ 3.366951] init   take    proc_table    kern/fd.c:179
[ 3.369969] init   take    file_table    kern/fd.c:186
[ 3.373198] editor take    dir_cache     fs/path.c:176
[ 3.373832] editor take    inode         fs/path.c:183
[ 3.375813] editor release inode         fs/path.c:226
[ 3.379565] editor release dir_cache     fs/path.c:229
[ 3.383439] editor take    inode         fs/trunc.c:66
[ 3.386140] editor take    address_space fs/trunc.c:73
[ 3.388612] editor release address_space fs/trunc.c:116
[ 3.389823] editor release inode         fs/trunc.c:119
[ 3.393347] init   take    heap          kern/fd.c:193
[ 3.396162] init   take    page_alloc    kern/fd.c:200
[ 3.397083] init   release page_alloc    kern/fd.c:229
[ 3.399590] init   release heap          kern/fd.c:232
[ 3.403186] init   release file_table    kern/fd.c:235
[ 3.404789] init   release proc_table    kern/fd.c:238
