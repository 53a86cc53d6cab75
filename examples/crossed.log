shell take inode
shell take dir_cache
shell release dir_cache
shell release inode
flush take dir_cache
flush take inode
flush release inode
flush release dir_cache
