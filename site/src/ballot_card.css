.status { white-space: normal }
