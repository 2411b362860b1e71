ґд|=гZ« gc{цpн}афќИ|џС
E—УЃ‚П;