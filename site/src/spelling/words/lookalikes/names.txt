abel ami ari bernhard boyd brian brooke cain cal carlie cary cecile clair clint cris daniele darin
denise denny doug finley flor gary greta hal harriett helene joni lena lilly louis mable manny marc
margret mathew mathilda mona ora rani scot simeon simone stephan stephon terrance wilfrid winfred
winnifred
