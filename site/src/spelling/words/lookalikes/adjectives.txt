arty bushy busty causal chatty crispy discrete expansive fatty froggy hardy humane mortal mute
needless nosy patent petty pointy reedy sacred sallow skillful slick slippy smoggy smug sparse
steamy surly sweaty tinny toasty wary wry
