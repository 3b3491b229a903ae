.news { display: block; overflow: hidden; text-overflow: ellipsis; white-space: nowrap }
