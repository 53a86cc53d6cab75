[0.0] kernel is booting
[4.1] shell take inode
[4.2] shell take dir_cache
[4.3] shell take hea[0.0] kernel is booting
[2.5] shell take dir_cache
[2.6] shell take inode
