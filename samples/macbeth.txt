PASSAGES FROM MACBETH

by William Shakespeare

This is a short sample for trying the program. Quote from your class's edition.


ACT I

SCENE I. An open place.

 Thunder and lightning. Enter three Witches.

FIRST WITCH.
When shall we three meet again?
In thunder, lightning, or in rain?

SECOND WITCH.
When the hurlyburly’s done,
When the battle’s lost and won.

THIRD WITCH.
That will be ere the set of sun.

FIRST WITCH.
Where the place?

SECOND WITCH.
Upon the heath.

THIRD WITCH.
There to meet with Macbeth.

ALL.
Fair is foul, and foul is fair:
Hover through the fog and filthy air.

 [_Exeunt._]

SCENE V. Inverness. A room in Macbeth’s castle.

 Enter Lady Macbeth.

LADY MACBETH.
The raven himself is hoarse
That croaks the fatal entrance of Duncan
Under my battlements. Come, you spirits
That tend on mortal thoughts, unsex me here,
And fill me, from the crown to the toe, top-full
Of direst cruelty! Make thick my blood,
Stop up th’ access and passage to remorse,
That no compunctious visitings of nature
Shake my fell purpose, nor keep peace between
Th’ effect and it!

 Enter Macbeth.

Great Glamis, worthy Cawdor!

MACBETH.
My dearest love,
Duncan comes here tonight.

LADY MACBETH.
To beguile the time,
Look like the time; bear welcome in your eye,
Your hand, your tongue: look like the innocent flower,
But be the serpent under’t.

 [_Exeunt._]


ACT II

SCENE I. Inverness. Court within the castle.

 Enter Macbeth.

MACBETH.
Is this a dagger which I see before me,
The handle toward my hand? Come, let me clutch thee.
I have thee not, and yet I see thee still.
Art thou not, fatal vision, sensible
To feeling as to sight? or art thou but
A dagger of the mind, a false creation,
Proceeding from the heat-oppressed brain?
Mine eyes are made the fools o’ the other senses,
Or else worth all the rest. I see thee still;
And on thy blade and dudgeon, gouts of blood,
Which was not so before. There’s no such thing.
It is the bloody business which informs
Thus to mine eyes.

 [_A bell rings._]

I go, and it is done. The bell invites me.

 [_Exit._]

SCENE II. The same.

 Enter Lady Macbeth and Macbeth, with blood on his hands.

LADY MACBETH.
Go get some water,
And wash this filthy witness from your hand.
Why did you bring these daggers from the place?
They must lie there: go carry them, and smear
The sleepy grooms with blood.

MACBETH.
I’ll go no more:
I am afraid to think what I have done;
Look on’t again I dare not.

LADY MACBETH.
Infirm of purpose!
Give me the daggers.

 [_Exit. Knocking within._]

MACBETH.
Whence is that knocking?
How is’t with me, when every noise appals me?
What hands are here? Ha, they pluck out mine eyes!
Will all great Neptune’s ocean wash this blood
Clean from my hand? No, this my hand will rather
The multitudinous seas incarnadine,
Making the green one red.

 Re-enter Lady Macbeth.

LADY MACBETH.
My hands are of your colour, but I shame
To wear a heart so white. [_Knocking within._] I hear a knocking
At the south entry: retire we to our chamber.
A little water clears us of this deed.

 [_Exeunt._]


ACT III

SCENE IV. A room of state in the palace.

MACBETH.
Blood hath been shed ere now, i’ th’ olden time,
Ere humane statute purg’d the gentle weal.

 Ghost rises again.

Avaunt! and quit my sight! let the earth hide thee!
Thy bones are marrowless, thy blood is cold;
Thou hast no speculation in those eyes
Which thou dost glare with!

 [_Ghost disappears._]

LADY MACBETH.
A kind good night to all!

MACBETH.
It will have blood, they say, blood will have blood.
Stones have been known to move, and trees to speak;
Augurs, and understood relations, have
By magot-pies, and choughs, and rooks, brought forth
The secret’st man of blood. What is the night?

LADY MACBETH.
Almost at odds with morning, which is which.

MACBETH.
I am in blood
Stepp’d in so far that, should I wade no more,
Returning were as tedious as go o’er.
Strange things I have in head, that will to hand,
Which must be acted ere they may be scann’d.

LADY MACBETH.
You lack the season of all natures, sleep.

 [_Exeunt._]


ACT V

SCENE I. Dunsinane. A room in the castle.

 Enter a Doctor, a Gentlewoman, and Lady Macbeth with a taper.

DOCTOR.
What is it she does now? Look how she rubs her hands.

GENTLEWOMAN.
It is an accustomed action with her, to seem thus washing her hands. I
have known her continue in this a quarter of an hour.

LADY MACBETH.
Out, damned spot! out, I say! One; two. Why, then ’tis time to do’t.
Hell is murky! Yet who would have thought the old man to have had so
much blood in him?

DOCTOR.
Do you mark that?

LADY MACBETH.
Here’s the smell of the blood still: all the perfumes of Arabia will
not sweeten this little hand. Oh, oh, oh!

DOCTOR.
What a sigh is there! The heart is sorely charged.

LADY MACBETH.
To bed, to bed. There’s knocking at the gate. Come, come, come, come,
give me your hand. What’s done cannot be undone. To bed, to bed, to
bed.

 [_Exit._]
