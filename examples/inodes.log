[1.0] shell take    inode12
[1.1] shell take    buf3
[1.2] shell release buf3
[1.3] shell release inode12
[7.0] flush take    buf8
[7.1] flush take    inode40
