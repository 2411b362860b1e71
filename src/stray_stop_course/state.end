
800462381 8522 15 2 5601
